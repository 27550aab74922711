// Remarks, in which people make the case for keeping or releasing a core.
import server/backend { Tx, User }
import ../share/values { RemarkText }
import ./access
import ./account
import ./state { Remark, State }

pub data ShownRemark { key id: Text, author: Text, text: Text, written_at: Moment, is_mine: Bool }

export query on_core(user: User, db: State, core_id: Text) -> List<ShownRemark> {
  db.remarks.all().under(core_id).map(row => {
    remark = row.value()
    ShownRemark {
      id: row.key().1,
      author: account.name_of(db, remark.author_id),
      text: remark.text,
      written_at: remark.written_at,
      is_mine: access.is_author(user.id, remark),
    }
  })
}

export mutation add(edit db: State, edit tx: Tx, core_id: Text, text: RemarkText) {
  _ = access.core(db, core_id)
  remark = Remark { author_id: tx.user_id, text, written_at: tx.now }
  db.remarks.insert((core_id, tx.new_id()), remark)
}

export mutation take_back(edit db: State, edit tx: Tx, core_id: Text, id: Text) {
  remark = db.remarks.get((core_id, id)) else return
  access.permit_author(tx.user_id, remark)
  db.remarks.remove((core_id, id))
}
