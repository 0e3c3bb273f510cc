# What the scripts that time a plan share. They read it in, and it isn't run by itself.

# Plans a show, and leaves what it prints in the file report. Takes the most seconds that it may
# take, the show's file, and words that say which show it is. Each plan takes a few seconds at most,
# so the limits leave room for a slow and busy machine.
expect_quick_plan() {
  timeout "$1" "$PROGRAM" plan "$2" > report || { echo "no plan within $1 s for $3"; exit 1; }
}
