Seed 7, after rejecting 1 set that missed a date.
January 1 has 110 solutions.
January 2 has 78 solutions.
January 3 has 22 solutions.
January 4 has 67 solutions.
January 5 has 75 solutions.
January 6 has 9 solutions.
January 7 has 117 solutions.
January 8 has 52 solutions.
January 9 has 71 solutions.
January 10 has 75 solutions.
January 11 has 52 solutions.
January 12 has 38 solutions.
January 13 has 42 solutions.
January 14 has 58 solutions.
January 15 has 89 solutions.
January 16 has 40 solutions.
January 17 has 75 solutions.
January 18 has 80 solutions.
January 19 has 31 solutions.
January 20 has 69 solutions.
January 21 has 66 solutions.
January 22 has 55 solutions.
January 23 has 76 solutions.
January 24 has 28 solutions.
January 25 has 111 solutions.
January 26 has 65 solutions.
January 27 has 98 solutions.
January 28 has 100 solutions.
January 29 has 65 solutions.
January 30 has 40 solutions.
January 31 has 88 solutions.
February 1 has 50 solutions.
February 2 has 28 solutions.
February 3 has 24 solutions.
February 4 has 20 solutions.
February 5 has 20 solutions.
February 6 has 9 solutions.
February 7 has 59 solutions.
February 8 has 51 solutions.
February 9 has 26 solutions.
February 10 has 26 solutions.
February 11 has 24 solutions.
February 12 has 15 solutions.
February 13 has 28 solutions.
February 14 has 38 solutions.
February 15 has 26 solutions.
February 16 has 10 solutions.
February 17 has 30 solutions.
February 18 has 17 solutions.
February 19 has 14 solutions.
February 20 has 16 solutions.
February 21 has 32 solutions.
February 22 has 10 solutions.
February 23 has 35 solutions.
February 24 has 7 solutions.
February 25 has 45 solutions.
February 26 has 22 solutions.
February 27 has 36 solutions.
February 28 has 81 solutions.
February 29 has 26 solutions.
March 1 has 11 solutions.
March 2 has 16 solutions.
March 3 has 22 solutions.
March 4 has 30 solutions.
March 5 has 16 solutions.
March 6 has 8 solutions.
March 7 has 66 solutions.
March 8 has 56 solutions.
March 9 has 35 solutions.
March 10 has 23 solutions.
March 11 has 28 solutions.
March 12 has 17 solutions.
March 13 has 13 solutions.
March 14 has 32 solutions.
March 15 has 35 solutions.
March 16 has 12 solutions.
March 17 has 26 solutions.
March 18 has 29 solutions.
March 19 has 26 solutions.
March 20 has 20 solutions.
March 21 has 24 solutions.
March 22 has 20 solutions.
March 23 has 26 solutions.
March 24 has 16 solutions.
March 25 has 52 solutions.
March 26 has 15 solutions.
March 27 has 22 solutions.
March 28 has 62 solutions.
March 29 has 34 solutions.
March 30 has 13 solutions.
March 31 has 27 solutions.
April 1 has 68 solutions.
April 2 has 21 solutions.
April 3 has 39 solutions.
April 4 has 27 solutions.
April 5 has 25 solutions.
April 6 has 2 solutions.
April 7 has 61 solutions.
April 8 has 50 solutions.
April 9 has 52 solutions.
April 10 has 26 solutions.
April 11 has 31 solutions.
April 12 has 25 solutions.
April 13 has 40 solutions.
April 14 has 38 solutions.
April 15 has 61 solutions.
April 16 has 24 solutions.
April 17 has 39 solutions.
April 18 has 41 solutions.
April 19 has 25 solutions.
April 20 has 47 solutions.
April 21 has 42 solutions.
April 22 has 31 solutions.
April 23 has 62 solutions.
April 24 has 3 solutions.
April 25 has 45 solutions.
April 26 has 46 solutions.
April 27 has 33 solutions.
April 28 has 75 solutions.
April 29 has 49 solutions.
April 30 has 40 solutions.
May 1 has 29 solutions.
May 2 has 21 solutions.
May 3 has 23 solutions.
May 4 has 29 solutions.
May 5 has 47 solutions.
May 6 has 15 solutions.
May 7 has 46 solutions.
May 8 has 85 solutions.
May 9 has 44 solutions.
May 10 has 23 solutions.
May 11 has 45 solutions.
May 12 has 27 solutions.
May 13 has 25 solutions.
May 14 has 39 solutions.
May 15 has 61 solutions.
May 16 has 24 solutions.
May 17 has 29 solutions.
May 18 has 37 solutions.
May 19 has 26 solutions.
May 20 has 39 solutions.
May 21 has 33 solutions.
May 22 has 26 solutions.
May 23 has 54 solutions.
May 24 has 3 solutions.
May 25 has 36 solutions.
May 26 has 44 solutions.
May 27 has 44 solutions.
May 28 has 57 solutions.
May 29 has 32 solutions.
May 30 has 24 solutions.
May 31 has 72 solutions.
June 1 has 35 solutions.
June 2 has 24 solutions.
June 3 has 49 solutions.
June 4 has 37 solutions.
June 5 has 25 solutions.
June 6 has 33 solutions.
June 7 has 126 solutions.
June 8 has 62 solutions.
June 9 has 66 solutions.
June 10 has 32 solutions.
June 11 has 21 solutions.
June 12 has 39 solutions.
June 13 has 44 solutions.
June 14 has 42 solutions.
June 15 has 77 solutions.
June 16 has 27 solutions.
June 17 has 50 solutions.
June 18 has 25 solutions.
June 19 has 33 solutions.
June 20 has 26 solutions.
June 21 has 25 solutions.
June 22 has 24 solutions.
June 23 has 54 solutions.
June 24 has 15 solutions.
June 25 has 64 solutions.
June 26 has 39 solutions.
June 27 has 65 solutions.
June 28 has 85 solutions.
June 29 has 37 solutions.
June 30 has 31 solutions.
July 1 has 42 solutions.
July 2 has 24 solutions.
July 3 has 22 solutions.
July 4 has 30 solutions.
July 5 has 24 solutions.
July 6 has 6 solutions.
July 7 has 70 solutions.
July 8 has 64 solutions.
July 9 has 38 solutions.
July 10 has 26 solutions.
July 11 has 14 solutions.
July 12 has 12 solutions.
July 13 has 22 solutions.
July 14 has 22 solutions.
July 15 has 19 solutions.
July 16 has 13 solutions.
July 17 has 34 solutions.
July 18 has 35 solutions.
July 19 has 11 solutions.
July 20 has 26 solutions.
July 21 has 34 solutions.
July 22 has 4 solutions.
July 23 has 35 solutions.
July 24 has 6 solutions.
July 25 has 60 solutions.
July 26 has 19 solutions.
July 27 has 29 solutions.
July 28 has 41 solutions.
July 29 has 31 solutions.
July 30 has 24 solutions.
July 31 has 34 solutions.
August 1 has 19 solutions.
August 2 has 38 solutions.
August 3 has 17 solutions.
August 4 has 22 solutions.
August 5 has 26 solutions.
August 6 has 9 solutions.
August 7 has 55 solutions.
August 8 has 89 solutions.
August 9 has 23 solutions.
August 10 has 32 solutions.
August 11 has 31 solutions.
August 12 has 20 solutions.
August 13 has 30 solutions.
August 14 has 36 solutions.
August 15 has 27 solutions.
August 16 has 15 solutions.
August 17 has 25 solutions.
August 18 has 17 solutions.
August 19 has 16 solutions.
August 20 has 28 solutions.
August 21 has 38 solutions.
August 22 has 22 solutions.
August 23 has 33 solutions.
August 24 has 9 solutions.
August 25 has 40 solutions.
August 26 has 36 solutions.
August 27 has 42 solutions.
August 28 has 89 solutions.
August 29 has 61 solutions.
August 30 has 27 solutions.
August 31 has 43 solutions.
September 1 has 6 solutions.
September 2 has 11 solutions.
September 3 has 28 solutions.
September 4 has 19 solutions.
September 5 has 18 solutions.
September 6 has 6 solutions.
September 7 has 35 solutions.
September 8 has 34 solutions.
September 9 has 22 solutions.
September 10 has 20 solutions.
September 11 has 23 solutions.
September 12 has 12 solutions.
September 13 has 7 solutions.
September 14 has 15 solutions.
September 15 has 42 solutions.
September 16 has 20 solutions.
September 17 has 19 solutions.
September 18 has 22 solutions.
September 19 has 9 solutions.
September 20 has 11 solutions.
September 21 has 21 solutions.
September 22 has 9 solutions.
September 23 has 23 solutions.
September 24 has 8 solutions.
September 25 has 30 solutions.
September 26 has 11 solutions.
September 27 has 15 solutions.
September 28 has 53 solutions.
September 29 has 27 solutions.
September 30 has 20 solutions.
October 1 has 18 solutions.
October 2 has 3 solutions.
October 3 has 19 solutions.
October 4 has 21 solutions.
October 5 has 10 solutions.
October 6 has 1 solution.
October 7 has 27 solutions.
October 8 has 27 solutions.
October 9 has 31 solutions.
October 10 has 22 solutions.
October 11 has 16 solutions.
October 12 has 4 solutions.
October 13 has 20 solutions.
October 14 has 10 solutions.
October 15 has 22 solutions.
October 16 has 10 solutions.
October 17 has 15 solutions.
October 18 has 18 solutions.
October 19 has 16 solutions.
October 20 has 12 solutions.
October 21 has 30 solutions.
October 22 has 13 solutions.
October 23 has 14 solutions.
October 24 has 6 solutions.
October 25 has 21 solutions.
October 26 has 8 solutions.
October 27 has 22 solutions.
October 28 has 40 solutions.
October 29 has 30 solutions.
October 30 has 9 solutions.
October 31 has 26 solutions.
November 1 has 44 solutions.
November 2 has 28 solutions.
November 3 has 35 solutions.
November 4 has 19 solutions.
November 5 has 35 solutions.
November 6 has 6 solutions.
November 7 has 54 solutions.
November 8 has 76 solutions.
November 9 has 23 solutions.
November 10 has 32 solutions.
November 11 has 32 solutions.
November 12 has 18 solutions.
November 13 has 29 solutions.
November 14 has 39 solutions.
November 15 has 45 solutions.
November 16 has 22 solutions.
November 17 has 40 solutions.
November 18 has 42 solutions.
November 19 has 33 solutions.
November 20 has 27 solutions.
November 21 has 34 solutions.
November 22 has 19 solutions.
November 23 has 61 solutions.
November 24 has 7 solutions.
November 25 has 44 solutions.
November 26 has 48 solutions.
November 27 has 28 solutions.
November 28 has 72 solutions.
November 29 has 35 solutions.
November 30 has 28 solutions.
December 1 has 19 solutions.
December 2 has 6 solutions.
December 3 has 20 solutions.
December 4 has 25 solutions.
December 5 has 6 solutions.
December 6 has 8 solutions.
December 7 has 59 solutions.
December 8 has 17 solutions.
December 9 has 30 solutions.
December 10 has 21 solutions.
December 11 has 10 solutions.
December 12 has 10 solutions.
December 13 has 20 solutions.
December 14 has 20 solutions.
December 15 has 40 solutions.
December 16 has 6 solutions.
December 17 has 20 solutions.
December 18 has 11 solutions.
December 19 has 11 solutions.
December 20 has 12 solutions.
December 21 has 15 solutions.
December 22 has 10 solutions.
December 23 has 12 solutions.
December 24 has 6 solutions.
December 25 has 39 solutions.
December 26 has 10 solutions.
December 27 has 21 solutions.
December 28 has 43 solutions.
December 29 has 25 solutions.
December 30 has 8 solutions.
December 31 has 24 solutions.
