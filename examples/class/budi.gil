# Budi forgot to count down.
let n = 10
print("Hitung mundur!")
while n > 0 {
}
