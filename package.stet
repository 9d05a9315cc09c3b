stet 55 sha384:26ddffcae810c9e652173bd82c143449b901fbec22662ef3d37be99e9c436ea6b13803723d2f2c6d0cbd96cded67af8a

// All that this program may access. If its code needs more, stet check says what to add.
limits src/main.stet
  may edit $1
  may read /etc/localtime, /usr/share/zoneinfo
  only src/course, test/run may use files except files.read
  only src/course, src/main, test/run may use files.read

  // Signs are read in a learner's keys, and never in a saved answer.
  only src/drill may use src/typing.response_for, src/typing.answer_for
  only src/remarking may use src/typing.mark_by_line
  only src/typing may use src/signs.to_accents
