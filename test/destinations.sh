#!/bin/sh
# Sends the mats, the keys, the answers and standard output to every mix of places, by every kind of
# name. They arrive whole and alone, up to the first that was sent to an earlier one's place, whose
# option is named.
set -eu

# Prints the file that a name leads to.
place() {
  case $1 in
    printed | /dev/stdout | /dev/fd/1) echo "$output" ;;
    link) echo a ;;
    *) echo "${1#./}" ;;
  esac
}

run() {
  options=
  [ "$out" = printed ] || options="$options --out $out"
  [ "$key" = none ] || options="$options --key $key"
  [ "$answers" = none ] || options="$options --answers $answers"
  code=0
  "$PROGRAM" $order $options 2> err || code=$?
  echo "$code" > code
}

# Each option's right contents are in the file that's named after it.
arrived() {
  unused='a b c piped' refused=
  for pair in "out=$out" "key=$key" "answers=$answers"; do
    option=${pair%=*} file=$(place "${pair#*=}")
    [ "$file" != none ] || continue
    case " $unused " in *" $file "*) ;; *) refused=$option; break ;; esac
    cmp -s "$option" "$file" || return 1
    unused=$(echo " $unused " | sed "s/ $file / /")
  done

  for file in $unused; do [ ! -s "$file" ] || return 1; done
  if [ -n "$refused" ]; then
    [ "$(cat code)" -eq 2 ] && grep -q "^pizza-cuts: --$refused " err
  else
    [ "$(cat code)" -eq 0 ] && [ ! -s err ]
  fi
}

# Runs $order with every mix of four lists: for standard output, --out, --key and --answers.
try_mixes() {
  for output in $1; do
    for out in $2; do
      for key in $3; do
        for answers in $4; do
          rm -f a b c piped
          if [ "$output" = piped ]; then run | cat > piped; else run > "$output"; fi
          if ! arrived; then
            echo "$order, out: $out, key: $key, answers: $answers, output: $output: $(cat code err)"
            failures=$((failures + 1))
          fi
        done
      done
    done
  done
}

ln -s a link
failures=0

order='--seed 7 --cuts 2 --marks 8'
"$PROGRAM" $order --out out --key key
names='a ./a link b /dev/stdout /dev/fd/1'
try_mixes 'a c piped' "printed $names" "$names" none

order="--pack 2 $order"
"$PROGRAM" $order --out out --key key --answers answers
try_mixes 'a b piped' 'printed a link' 'none ./a link b /dev/stdout' 'a link ./b c /dev/stdout'

[ "$failures" -eq 0 ]
