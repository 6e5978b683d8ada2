stet 55 sha384:26ddffcae810c9e652173bd82c143449b901fbec22662ef3d37be99e9c436ea6b13803723d2f2c6d0cbd96cded67af8a

// The journal is kept beside the file, which may be in any folder, and a limit can't name "beside".
limits src/main.stet
  may edit anything
  only src/holder, src/manuscript, src/recorder may use files
