stet 55 sha384:26ddffcae810c9e652173bd82c143449b901fbec22662ef3d37be99e9c436ea6b13803723d2f2c6d0cbd96cded67af8a

// All that this program may access. If its code needs more, stet check says what to add.
limits src/main.stet
  may listen on ($HOST or 127.0.0.1):($PORT or 8080)
  may read $BACKUP_SENT
  // `including` lets an operator link a subfolder to another disk, which they name in MORE_DATA.
  may edit ($DATA or data) including $MORE_DATA
  // Only the routes for a library's chosen cover and a librarian's look at one can send a stored picture.
  only src/sending may use attachments.show
  only src/serving, src/previews may use src/sending.send_picture
  // A change that has no caller may upgrade anyone's cover. Main needs this for the store's upkeep.
  only src/main, src/upgrades may use rules.no_caller
  nobody may use attachments.send, saved_state.Tx.skip_proof, rules.caller_or_anonymous
