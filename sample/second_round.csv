person,age,sex,relation to head,marital status,children born,can read,schooling,work,confirmed
house 1/1,41,female,head,married,3,yes,primary,fishing,
house 1/2,40,male,spouse,married,0,yes,secondary,fishing,
house 1/3,9,female,child,,,,,,
house 2/1,38,male,head,widowed,2,no,none,farming,sex; children born
house 3/1,29,female,head,married,1,no,,teaching,can read
house 3/2,33,male,spouse,married,0,yes,primary,other,
