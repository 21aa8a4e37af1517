#!/bin/sh
# Sends the mat, the key and standard output to every mix of places, by every kind of name. Either
# each sheet arrives whole and alone, or they were sent to one place, which then has just the mat.
set -eu

order='--seed 7 --cuts 2 --marks 8'
"$PROGRAM" $order --out mat --key key

# Prints the file that a name leads to.
place() {
  case $1 in
    printed | /dev/stdout | /dev/fd/1) echo "$output" ;;
    ./a | link) echo a ;;
    *) echo "$1" ;;
  esac
}

run() {
  if [ "$mat" = printed ]; then out=; else out="--out $mat"; fi
  code=0
  "$PROGRAM" $order $out --key "$key" 2> err || code=$?
  echo "$code" > code
}

arrived() {
  cmp -s mat "$(place "$mat")" || return 1
  if [ "$(place "$mat")" = "$(place "$key")" ]; then
    [ "$(cat code)" -eq 2 ]
  else
    [ "$(cat code)" -eq 0 ] && cmp -s key "$(place "$key")"
  fi
}

names='a ./a link b /dev/stdout /dev/fd/1'
ln -s a link
failures=0
for output in a c piped; do
  for mat in printed $names; do
    for key in $names; do
      rm -f a b c piped
      if [ "$output" = piped ]; then run | cat > piped; else run > "$output"; fi
      if ! arrived; then
        echo "mat: $mat, key: $key, output: $output, exited with $(cat code) $(cat err)"
        failures=$((failures + 1))
      fi
    done
  done
done

[ "$failures" -eq 0 ]
