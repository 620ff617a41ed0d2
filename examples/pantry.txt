# Values are for 100 g, unless a 'per:' line says otherwise.

ingredient tomatoes
  Energy: 18 kcal
  Fat: 0.2 g
  Protein: 0.9 g
  Sodium: 5 mg
  Vitamin C: 14 mg

ingredient ground beef
  Energy: 254 kcal
  Fat: 20 g
  Protein: 17 g
  Sodium: 66 mg
  Vitamin C: 0 mg

ingredient butter
  Energy: 717 kcal
  Fat: 81 g
  Protein: 0.9 g
  Sodium: 11 mg
  Vitamin C: 0 mg

ingredient flour
  Energy: 364 kcal
  Fat: 1 g
  Protein: 10 g
  Sodium: 2 mg
  Vitamin C: 0 mg

ingredient milk
  Energy: 61 kcal
  Fat: 3.3 g
  Protein: 3.2 g
  Sodium: 43 mg
  Vitamin C: 0 mg

ingredient pasta sheets
  Energy: 371 kcal
  Fat: 1.5 g
  Protein: 13 g
  Sodium: 6 mg
  Vitamin C: 0 mg

ingredient salt
  Energy: 0 kcal
  Fat: 0 g
  Protein: 0 g
  Sodium: 38758 mg
  Vitamin C: 0 mg

ingredient parmesan
  per: 1 oz
  Energy: 111 kcal
  Fat: 7.3 g
  Protein: 10 g
  Sodium: 390 mg
  Vitamin C: 0 mg
