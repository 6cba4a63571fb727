#!/bin/sh
# Plays the built program, $PROGRAM, through a pipe.
set -eu

expect_text() {
  grep -qF -- "$2" "$1" || { echo "expected '$2' in $1, but got: $(cat "$1")"; exit 1; }
}

yes fly | head -n 19 | "$PROGRAM" --seed 7 > silent
expect_text silent 'Flight 12 of 12'
expect_text silent 'The season is over'

printf '\377\376\r\nfly' | "$PROGRAM" > damaged
expect_text damaged "Nell doesn't follow"
expect_text damaged 'Flight 1 of 12'

# A whole season of praise, with a line of 10 MB and 100,000 more remarks in the middle of it.
praise() { for _ in $(seq "$1"); do printf 'fly\n1 skill\n2 skill\n3 skill\n'; done; }
{
  praise 9
  head -c 10000000 /dev/zero | tr '\0' x
  echo
  yes '1.1 skill' | head -n 100000
  praise 9
  echo 'why fog'
} | "$PROGRAM" --seed 7 > praised
expect_text praised "Saying it twice"
expect_text praised '== Winter =='
expect_text praised 'in all. Lessons from navigation count by half.'

# The same with a limit on every situation each evening, a limit of 10 MB and 100,000 repetitions.
limited() {
  for _ in $(seq "$1"); do
    praise 1
    printf 'limit %s 30\n' crosswind swell fog navigation ice engine
  done
}
{
  limited 9
  printf 'limit fog '
  head -c 10000000 /dev/zero | tr '\0' 9
  echo
  yes 'limit fog 30' | head -n 100000
  limited 9
  echo 'why fog'
} | "$PROGRAM" --seed 7 > limited
expect_text limited "After 'limit', give a situation"
expect_text limited '== Winter =='
expect_text limited 'The limit that you set on'

# A slip and an apology for every moment, with an apology of 10 MB and 100,000 repetitions.
contrite() {
  for _ in $(seq "$1"); do
    praise 1
    printf '%s luck\n' 1 2 3
    printf 'sorry %s\n' 1 2 3
  done
}
{
  contrite 9
  printf 'sorry '
  yes 'fog' | head -c 10000000 | tr '\n' ' '
  echo
  yes 'sorry 1.1' | head -n 100000
  contrite 9
  echo 'why trust'
} | "$PROGRAM" --seed 7 > forgiven
expect_text forgiven "After 'sorry', name one moment"
expect_text forgiven 'Still, it has said sorry.'
expect_text forgiven '== Winter =='
[ "$(grep -c 'Of 1.1, .* you said sorry' forgiven)" = 1 ] || { echo 'sorry counted twice'; exit 1; }
