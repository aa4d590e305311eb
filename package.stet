stet 55 sha384:26ddffcae810c9e652173bd82c143449b901fbec22662ef3d37be99e9c436ea6b13803723d2f2c6d0cbd96cded67af8a

// All that this program may access.
limits src/main.stet
  // Checkers start in the policy's folder, which may be anywhere.
  may read anything
  may edit $TMPDIR, /tmp
  // The policy names the checkers, and whoever runs this program chooses the policy.
  may run anything
  only src/runner may use exec.any_program
