# A full panel. Print it with --columns serving,daily,100g,pack.

nutrient Energy
  unit: kcal
  otherwise: round to 10

nutrient Fat
  unit: g
  daily value: 78 g
  under 0.5: print "0 g"
  under 5: round to 0.5
  otherwise: round to 1

nutrient Saturated fat
  unit: g
  part of: Fat
  daily value: 20 g
  under 0.5: print "0 g"
  under 5: round to 0.5
  otherwise: round to 1

nutrient Sodium
  unit: mg
  daily value: 2300 mg
  up to 140: round to 5
  otherwise: round to 10

recipe browned beef
  1 kg beef
  cooked weight: 800 g
  keeps Fat: 60%
  keeps Energy: 70%

recipe Chili
  400 g browned beef
  800 g tomatoes
  5 g salt
  cooked weight: 1 kg
  serving: 250 g
  measure: 1 cup
  pack: 740 g

ingredient beef
  Energy: 250 kcal
  Fat: 20 g
  Saturated fat: 8 g
  Sodium: 70 mg

ingredient tomatoes
  Energy: 20 kcal
  Fat: 0 g
  Saturated fat: 0 g
  Sodium: 5 mg

ingredient salt
  Energy: 0 kcal
  Fat: 0 g
  Saturated fat: 0 g
  Sodium: 39000 mg
