# The panel's rows, in order. These bands are an illustration: use the ones that your law gives.

nutrient Energy
  unit: kcal
  under 5: print "0 kcal"
  up to 50: round to 5
  otherwise: round to 10

nutrient Fat
  unit: g
  under 0.5: print "0 g"
  under 5: round to 0.5
  otherwise: round to 1

nutrient Protein
  unit: g
  under 0.5: print "0 g"
  under 1: print "less than 1 g"
  otherwise: round to 1

nutrient Sodium
  unit: mg
  under 5: print "0 mg"
  up to 140: round to 5
  otherwise: round to 10

nutrient Vitamin C
  unit: mg
  under 2: print "less than 2 mg"
  otherwise: round to 0.1
