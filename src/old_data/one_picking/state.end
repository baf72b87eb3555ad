
4083638978 13284 33 2 4984
