nutrient Fat
  unit: g
  otherwise: round to 0.5

ingredient oats
  Fat: 7 g

ingredient milk
  Fat: 3.5 g

recipe Porridge
  100 g oats
  500 g milk
  cooked weight: 500 g
  serving: 200 g
