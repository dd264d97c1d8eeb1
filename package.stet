stet 55 sha384:26ddffcae810c9e652173bd82c143449b901fbec22662ef3d37be99e9c436ea6b13803723d2f2c6d0cbd96cded67af8a

// All that this program may access. If its code needs more, stet check says what to add.
limits src/main.stet
  // The startup check has to look at each link on the way to a file, wherever that link is.
  // src/fences keeps a link in a service's folder or the state folder from leading out of it.
  may read anything
  may connect to config
  // The config names the services' folders and commands, so they can't be listed here.
  may edit config
  may run anything
  only src/commands may use exec.any_program
  only src/routes may use system.any_path
