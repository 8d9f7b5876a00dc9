import ../link { MeaningId }
import ../notebook

pub view Term(id: MeaningId) {
  name = notebook.name(id)

  <span class="term"><i>{name.term}</i>" "<span class="place">"({name.place()})"</span></span>
}
