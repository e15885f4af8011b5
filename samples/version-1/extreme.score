# The least and the greatest of every number.
0 0 0 0
1 1 127 255
2 9007199254740992 60 1
9007199254740992 9223372036854775807 61 1
9007199254740993 1 62 1
9223372036854775807 9223372036854775807 63 1
repeat 0 9223372036854775807
