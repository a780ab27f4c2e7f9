feature area
feature latitude
base 12.5

tree
  split area <= 2048.75
    leaf -0.31
    split latitude <= 37.775
      leaf 0.12
      leaf 0.48

tree
  split latitude <= 37.6
    leaf -0.07
    leaf 0.05
