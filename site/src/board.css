#board { display: block; width: 100%; touch-action: none; user-select: none; outline: none }
