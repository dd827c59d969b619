# Builds large elections for the scripts.

# county WORKERS REACH_M writes an election with 5,000 precincts on a map that's 80 km square.
# With PRECINCTS as a third argument, the map's area and the equipment are in proportion. The workers
# are w0, w1 and so on, each on a line of their own, and will travel from half to 1.5 times REACH_M.
county() {
  awk -v workers="$1" -v reach="$2" -v precincts="${3:-5000}" '
    function below(n) { seed = (seed * 16807) % 2147483647; return seed % n }
    function place() { return "{\"x\":" below(side) ",\"y\":" below(side) "}" }
    BEGIN {
      seed = 1
      side = int(80000 * sqrt(precincts / 5000))
      split("Spanish Spanish Spanish Chinese Korean Tagalog Armenian", languages)
      printf "{\"desks\":%d,\"booths\":%d,\"precincts\":[\n", precincts * 12 / 5, precincts * 10
      for (p = 0; p < precincts; p++) {
        busy = 10 + below(150)
        printf "%s{\"id\":\"p%d\",\"place\":%s,", p ? "," : "", p, place()
        printf "\"contests\":%d,\"room_m2\":%d,\"arrivals\":[", 8 + below(20), 30 + below(150)
        for (hour = 0; hour < 13; hour++) printf "%s%d", hour ? "," : "", busy / 2 + below(busy)
        printf "],\"languages\":["
        if (below(2)) printf "{\"language\":\"%s\",\"voters\":%d}", languages[1 + below(7)], below(2 * busy)
        print "]}"
      }
      print "],\"workers\":["
      for (w = 0; w < workers; w++) {
        printf "%s{\"id\":\"w%d\",\"home\":%s,", w ? "," : "", w, place()
        printf "\"max_travel_m\":%d,\"skills\":[\"%s\"", reach / 2 + below(reach), below(10) ? "clerk" : "interpreter"
        printf "%s%s],", below(5) ? "" : ",\"supervisor\"", below(8) ? "" : ",\"interpreter\""
        printf "\"speaks\":[%s]}\n", below(2) ? "" : "\"" languages[1 + below(7)] "\""
      }
      print "]}"
    }'
}

# The filters below change a county on its way through a pipe. WHO is an awk condition on a worker's
# number, n, such as 'n >= 100', or else `everyone`.

# edit_workers WHO PATTERN REPLACEMENT
edit_workers() {
  awk -v everyone=1 -v pattern="$2" -v replacement="$3" '
    /"home"/ { n = count++; if ('"$1"') sub(pattern, replacement) }
    { print }'
}

# json_list WORD... writes ["WORD",...].
json_list() {
  printf '[%s]' "$(echo "$*" | sed -e 's/[a-z][a-z]*/"&"/g' -e 's/ /,/g')"
}

# set_skills WHO SKILL... gives those workers just these skills, which may be none.
set_skills() {
  who=$1
  shift
  edit_workers "$who" '"skills":[^]]*]' "\"skills\":$(json_list "$@")"
}

# decline_all_training WHO
decline_all_training() {
  edit_workers "$1" '"speaks"' "\"declines\":$(json_list clerk supervisor interpreter),&"
}

# keep_at_home WHO leaves those workers unable to reach any precinct.
keep_at_home() {
  edit_workers "$1" '"max_travel_m":[0-9]*' '"max_travel_m":0'
}

# add_to_election FIELD adds a field, given as JSON.
add_to_election() {
  sed "1s/{/{$1,/"
}

# short_staffed PRECINCTS writes a county with eight workers for each precinct, half of them untrained.
short_staffed() {
  county $((8 * $1)) 8000 "$1" | set_skills 'n % 10 < 5'
}
