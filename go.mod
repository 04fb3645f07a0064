module lootodds

go 1.22
