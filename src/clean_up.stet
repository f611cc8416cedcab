// Deleting what's too large for one change. It's done in the background, in its player's name, and
// has to work when the server is full, since that's how room is made.
import server/http
import server/jobs
import server/members
import ./state { database }

pub fn add_tasks(edit router: http.Router<Text>) {
  database.background(edit router, operator => {
    members.clean_up_removed(operator, database, (state, tx, player) => {
      tx.act_for(operator, player)
      tx.allow_when_full()
      state.remove_next_game(tx.user_id)
    })
  })

  database.background(edit router, operator => {
    jobs.when_due(
      database,
      state => state.erasing.times(it => it.due),
      (state, tx, (player, id)) => {
        tx.act_for(operator, player)
        tx.allow_when_full()
        state.erase_some_days(tx.user_id, id)
      },
    )
  })
}
