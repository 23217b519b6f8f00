stet 55 sha384:26ddffcae810c9e652173bd82c143449b901fbec22662ef3d37be99e9c436ea6b13803723d2f2c6d0cbd96cded67af8a

// All that this program may access. If its code needs more, stet check says what to add.
limits src/main.stet
  may read args
  only src/controller may use src/water.Water.set_level, src/water.Water.set_inlet
  only src/exhibit, src/baseline may use src/water.Water.pour
  only src/exhibit may use src/water.Water.turn_handle
  only src/visit may use src/keeper.Keeper.add_turns, src/keeper.Keeper.watch
  only src/report, src/csv_output, src/baseline may use src/script.Script.play
  only src/real_run may use src/flood_history.FloodHistory.record
