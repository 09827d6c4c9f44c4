squash|Delicata|2026|26-1|-|?Acorn,??|distance|200m|-
squash|Delicata|2027|27-1|26-1,26-2|-|hand pollination|-|pure
