stet 55 sha384:26ddffcae810c9e652173bd82c143449b901fbec22662ef3d37be99e9c436ea6b13803723d2f2c6d0cbd96cded67af8a

// All that this program may access. If its code needs more, stet check says what to add.
limits src/main.stet
  // The links in /proc lead to each process's folder and program, which may be anywhere.
  may read anything
  may edit $--out
  only src/applying may use ProcessControl
  only src/vetting may use system.any_path
  only src/planning may use src/vetting.stet
  only src/procfs/links may use system.Path.any_links
