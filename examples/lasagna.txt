recipe Lasagna
  900 g meat sauce
  500 g white sauce
  250 g pasta sheets
  60 g parmesan
  cooked weight: 1.5 kg
  keeps Vitamin C: 80%
  serving: 250 g

recipe meat sauce
  1.2 kg tomatoes
  500 g ground beef
  40 g butter
  8 g salt
  cooked weight: 1.2 kg
  keeps Vitamin C: 70%
  keeps Fat: 90%
  keeps Energy: 93%

recipe white sauce
  500 g milk
  40 g butter
  40 g flour
  2 g salt
  cooked weight: 500 g
