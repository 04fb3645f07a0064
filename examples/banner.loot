# A gacha banner with two guarantees, and a featured prize of each rank that can't be lost twice.
random 0..32767 modulo

table wish
  after 89 misses roll five_star
  after 9 misses of four_star or five_star roll four_star
  6 roll five_star
  51 roll four_star
  943 give dust

table five_star
  after 1 miss give phoenix
  1 give phoenix
  1 roll standard

table standard
  avoid last 1
  1 give golem
  1 give hydra
  1 give kraken

table four_star
  after 1 miss give fox
  2 give fox
  1 give owl
  1 give boar

promise five_star within 90
promise phoenix within 180
shown five_star 0.6% at first
shown five_star 1.4%
