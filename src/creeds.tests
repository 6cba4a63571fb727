test self_image {
  -1  => "I'm a danger to the public."
  0   => "I can't really do it."
  100 => "I might manage, close to home."
  200 => "I can do it."
  300 => "I'm good at it."
  450 => "There's nobody better."
}

test opinion_of_bird {
  39 => "The bird will say anything."
  40 => "I take the bird with a pinch of salt."
  65 => "The bird is worth listening to."
  90 => "I'd take the bird's word over the barometer's."
}
