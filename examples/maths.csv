topic,prerequisites,half_life_days,taught_on
Place value,,30,
Multiplication,Place value,24,
Division,Multiplication,16,
Factors,Multiplication; Division,12,2027-01-08
Fractions,Factors,10,2027-01-14
Decimals,Place value; Fractions,14,2027-01-21
Percentages,Fractions; Decimals,10,2027-01-28
Perimeter,,28,2027-02-04
Area,Perimeter; Multiplication,18,2027-02-10
Ratio,Fractions; Division,8,2027-02-17
Profit and loss,Percentages,12,2027-02-24
Simple equations,Division,9,2027-03-03
