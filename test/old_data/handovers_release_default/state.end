
4049241648 8260 24 2 3971
