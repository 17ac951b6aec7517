
3688832877 6060 19 2 3500
