# Eko goes one past the end.
let islands = ["Jawa", "Bali"]
for i in 0..3 { print(islands[i]) }
