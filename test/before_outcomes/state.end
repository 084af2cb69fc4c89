
1041833185 16200 7 4 14984
