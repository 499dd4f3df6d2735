row,column,stake,variety
1,1,101,TX-4417
1,2,102,Baron
1,3,103,Midnight
1,4,104,Moonlight
1,5,105,
1,6,106,Barvette
1,7,107,TX-4502
1,8,108,Shamrock
2,1,201,Kenblue
2,2,202,Award
2,3,203,Bluebank
2,4,204,Moonlight
2,5,205,TX-4502
2,6,206,Kenblue
2,7,207,Midnight
2,8,208,Baron
3,1,301,Bluebank
3,2,302,
3,3,303,Award
3,4,304,Barvette
3,5,305,Shamrock
3,6,306,TX-4417
3,7,307,TX-4417
3,8,308,Barvette
4,1,401,Award
4,2,402,Shamrock
4,3,403,Kenblue
4,4,404,Bluebank
4,5,405,Moonlight
4,6,406,Midnight
4,7,407,Baron
4,8,408,TX-4502
