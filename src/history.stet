// What has been published: who did it, what it cost, and who has seen it.
import calls
import fields
import server/backend { User }
import ./access
import ./account
import ./bulletins { ShownBulletin }
import ./calendar
import ./paging
import ./state { Revision, State }

pub data Summary {
  key number: Int,
  published: Text,
  publisher: Text,
  reason: Text,
  changes: Int,
  minutes: Int,
  officers: Int,
  seen_by: Int,
}

pub Summary is fields.Fields

pub data Recipient { id: Text, name: Text, bulletin: ShownBulletin }

pub data Details { summary: Summary, recipients: List<Recipient> }

// `older` is what to pass as `from` for the next page, if there is one.
pub data Listing { revisions: List<Summary>, older: Int? }

const page_size = 20

// The revisions, going back from the number `from`, or else from the newest.
export query list(user: User, db: State, from: Int?) -> Listing {
  access.permit(user.role, :plan)
  page = paging.page(db.revisions.size(), from, page_size)
  rows = db.revisions.all().from(page.oldest).through(page.newest).reversed().to_list()
  Listing {
    revisions: rows.map(((number, revision)) => details(db, user, number, revision).summary),
    older: page.older,
  }
}

export query one(user: User, db: State, number: Int) -> Details {
  access.permit(user.role, :plan)
  revision = db.revisions.get(number) else fail calls.not_found("There's no such revision.")
  details(db, user, number, revision)
}

fn details(db: State, user: User, number: Int, revision: Revision) -> Details {
  recipients = revision.bulletins.flat_map(((id, its_number)) => {
    bulletins.between(db, user, id, its_number, its_number)
      .map(bulletin => Recipient { id, name: account.name_of(db, id), bulletin })
  })

  summary = Summary {
    number,
    published: calendar.stamp(calendar.zone_named(db.policy.zone), revision.published_at),
    publisher: account.name_of(db, revision.publisher_id),
    reason: revision.reason,
    changes: recipients.sum(recipient => recipient.bulletin.changes.size),
    minutes: recipients.sum(recipient => recipient.bulletin.minutes),
    officers: recipients.size,
    seen_by: recipients.count(recipient => recipient.bulletin.is_seen),
  }

  Details { summary, recipients }
}
