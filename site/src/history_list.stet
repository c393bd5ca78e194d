// A page of a survey's history, newest first, with the count of certain panels after each step.
import locale
import ../../src/history { ShownEntry }
import ../../src/survey { Event }

table deed(event: Event) -> Str {
  :started     => "started the survey"
  :changed     => "made a change"
  :withdrawn   => "made a change, which withdrew the approval"
  :submitted   => "sent it for review"
  :approved    => "approved it"
  :sent_back   => "sent it back"
  :handed_over => "handed it over"
  :canceled    => "canceled it"
}

pub view HistoryList(entries: [ShownEntry]) {
  <ol class="list history">
    for i, entry in entries key i {
      <li>
        <div>
          <p><strong>{entry.author}</strong>" {deed(entry.event)}"</p>
          for line, detail in entry.details key line { <p class="note">{detail}</p> }
          <small>{locale.date_time(entry.at)}</small>
        </div>
        <span class="badge" class.success={entry.event is :approved}>
          "{entry.certain} certain"
        </span>
      </li>
    }
  </ol>
}
