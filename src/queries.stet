// Answers researchers' questions. Each answer is a list of lines.
import ./names { Name }
import ./protocol { Question }
import ./refusal { Refusal }
import ./state { State }

pub fn answer(state: State, question: Question) -> List<Text> {
  match question {
    :tags => list_tags(state)
    :sites => list_sites(state)
    :receivers => list_receivers(state)
    :coverage(receiver) => list_coverage(state, receiver)
  }
}

fn list_tags(state: State) -> List<Text> {
  state.tags.all().to_list().map(((name, tag)) => {
    "{name} species={tag.species} code={tag.code} interval={tag.interval.ms()}"
      + " fitted={tag.fitted} expires={tag.expires}"
  })
}

fn list_sites(state: State) -> List<Text> {
  state.sites.all()
    .to_list()
    .map(((name, site)) => { "{name} latitude={site.latitude} longitude={site.longitude}" })
}

fn list_receivers(state: State) -> List<Text> {
  state.receivers.all().to_list().map(((name, receiver)) => "{name} site={receiver.site}")
}

fn list_coverage(state: State, receiver: Name) -> List<Text> {
  if not state.receivers.has(receiver) { fail Refusal.missing }
  state.coverage(receiver).spans.map(span => "{receiver} from={span.from} to={span.to}")
}
