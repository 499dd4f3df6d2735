row,column,stake,variety,note
1,1,101,Baron,
1,2,102,Midnight,Sprinkler head
1,3,103,Baron,
2,1,201,Baron,
2,2,202,,
2,3,203,Midnight,
