#!/bin/sh
# Runs the built program with a real pipe, and then /dev/null, as its standard input.
set -u

cat > catalog.csv <<END
crop,species,variety,pollination,first_year_days,sow_from,days_to_flower,flowering_days,days_to_seed,min_plants,sq_ft_per_plant
Arugula,Eruca sativa,Astro,insect,,-28,45,25,90,20,0.5
END

# Takes the exit code of the run that wrote out.txt and error.txt.
check() {
  if [ "$1" != 1 ] || [ -s out.txt ] || ! grep -q "standard input has to be a terminal" error.txt; then
    echo "it exited with $1, and wrote:"
    cat out.txt error.txt
    exit 1
  fi
}

cat catalog.csv | "$PROGRAM" /dev/stdin > out.txt 2> error.txt
check $?

"$PROGRAM" catalog.csv < /dev/null > out.txt 2> error.txt
check $?
