#!/bin/sh
# Sends a pack's mats, keys and answers, and standard output, to every mix of places. They arrive
# whole and alone, up to the first that was sent to an earlier one's place, whose option is named.
set -eu

order='--pack 2 --seed 7 --cuts 2 --marks 8'
"$PROGRAM" $order --out out --key key --answers answers

# Prints the file that a name leads to.
place() {
  case $1 in
    printed | /dev/stdout) echo "$output" ;;
    link) echo a ;;
    *) echo "${1#./}" ;;
  esac
}

run() {
  options="--answers $answers"
  [ "$out" = printed ] || options="$options --out $out"
  [ "$key" = none ] || options="$options --key $key"
  code=0
  "$PROGRAM" $order $options 2> err || code=$?
  echo "$code" > code
}

arrived() {
  unused='a b c piped' refused=
  for pair in "out=$out" "key=$key" "answers=$answers"; do
    option=${pair%=*} file=$(place "${pair#*=}")
    [ "$file" != none ] || continue
    case " $unused " in *" $file "*) ;; *) refused=$option; break ;; esac
    cmp -s "$option" "$file" || return 1
    unused=$(echo " $unused " | sed "s/ $file / /")
  done

  for file in $unused; do [ ! -s "$file" ] || return 1; done
  if [ -n "$refused" ]; then
    [ "$(cat code)" -eq 2 ] && grep -q "^pizza-cuts: --$refused " err
  else
    [ "$(cat code)" -eq 0 ] && [ ! -s err ]
  fi
}

ln -s a link
failures=0
for output in a b piped; do
  for out in printed a link; do
    for key in none ./a link b /dev/stdout; do
      for answers in a link ./b c /dev/stdout; do
        rm -f a b c piped
        if [ "$output" = piped ]; then run | cat > piped; else run > "$output"; fi
        if ! arrived; then
          echo "mats: $out, keys: $key, answers: $answers, output: $output: $(cat code err)"
          failures=$((failures + 1))
        fi
      done
    done
  done
done

[ "$failures" -eq 0 ]
