// Answers researchers' questions. Each answer is a list of lines.
import ./state { State }

pub fn list_tags(state: State) -> List<Text> {
  state.tags.all().to_list().map(((name, tag)) => {
    "{name} species={tag.species} code={tag.code} interval={tag.interval.ms()}"
      + " fitted={tag.fitted} expires={tag.expires}"
  })
}
