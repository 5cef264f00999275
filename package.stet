stet 55 sha384:26ddffcae810c9e652173bd82c143449b901fbec22662ef3d37be99e9c436ea6b13803723d2f2c6d0cbd96cded67af8a

// All that this program may access. If its code needs more, stet check says what to add.
limits src/main.stet
  may run nothing
  // The user types the name of the file to open or to save, and it may be anywhere.
  may edit anything
  only src/file_io may use files
  only src/file_io may use system.any_path
