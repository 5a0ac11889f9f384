stet 55 sha384:26ddffcae810c9e652173bd82c143449b901fbec22662ef3d37be99e9c436ea6b13803723d2f2c6d0cbd96cded67af8a

// All that this program may access. If its code needs more, stet check says what to add.
limits src/main.stet
  may listen on ($HOST or 127.0.0.1):($PORT or 8080)
  may read $BACKUP_SENT
  // `including` lets an operator link a subfolder to another disk, which they name in MORE_DATA.
  may edit ($DATA or data) including $MORE_DATA
  // A change that skipped the proof could leave a move waiting without a confirmation.
  nobody may use saved_state.Tx.skip_proof
  // Only a route that takes the machine's own key can confirm movement.
  only src/control may use src/interlock.Interlock.confirm
  only src/device may use src/control.confirm_movement
  // The same goes for saving a report, which is when a command leaves.
  only src/control may use src/interlock.Interlock.receive
  only src/device may use src/control.receive_report
  // Only the owner's route can approve a change.
  only src/control may use src/ledger.Ledger.approve
  only src/changes may use src/control.approve_change
  // Only the machine can mark a list while one of its changes is under way.
  only src/device may use src/control.mark_restored
  // A write is skipped if its idempotency key was used before, which a machine's must never be.
  only src/changes, src/commands, src/machines, src/owners, src/technicians, src/windows may use saved_state.Database.write
