module lifeguard

go 1.24
