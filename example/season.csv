match,result,audience,appearances
Round 1,win,audience.csv,appearances.csv
Round 2,draw,audience.csv,appearances-2.csv
