# What the scripts here share. They read it in with `.`, and it isn't run by itself.

# Plays the lines that an awk program prints, on two replicas, and fails if that takes more than
# $time_limit seconds. In the awk program, `ask` prints a request at the hall.
play() {
  awk "
    function ask(who, what) { print who \" at hall \" what }
    BEGIN { print \"replicas hall annex\"; $1 }
  " > script
  timeout "$time_limit" "$PROGRAM" run script --show quiet > out ||
    { echo "exit code $? for: $1"; cat out; exit 1; }
}
