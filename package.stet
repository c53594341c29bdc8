stet 55 sha384:26ddffcae810c9e652173bd82c143449b901fbec22662ef3d37be99e9c436ea6b13803723d2f2c6d0cbd96cded67af8a

// All that this program may access. If its code needs more, stet check says what to add.
limits src/main.stet
  may read args, /proc/*/fdinfo/*, /proc/*/task, /proc/*/task/*/children, /proc/*/task/*/stat, /proc/*/task/*/syscall, /proc/*/task/*/wchan
  may run $--release *
  // The release's arguments are the operator's, and may be options.
  only src/main may use exec.any_program
