// The notice that a family gets before their child's bus stops.
import calls { Edit }
import server/backend { User }
import ../share/measures { NoticeDays }
import ./access
import ./state { State }

export query period(user: User, db: State) -> NoticeDays {
  access.permit(user, :keep_records)
  db.notice_days
}

export mutation set_period(user: User, edit db: State, change: Edit<NoticeDays>) -> NoticeDays {
  access.permit(user, :keep_records)
  db.notice_days = change.over(db.notice_days)
  db.notice_days
}
