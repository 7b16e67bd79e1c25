stet 55 sha384:26ddffcae810c9e652173bd82c143449b901fbec22662ef3d37be99e9c436ea6b13803723d2f2c6d0cbd96cded67af8a

// All that this program may access. The scripts that it runs have all of the operator's rights.
limits src/main.stet
  may read $1, /proc
  may edit $--record, answers.jsonl
  may run /bin/sh -c *
  only src/runner, src/starting, src/stopping may use programs
