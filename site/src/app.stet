import ./views/masthead { Masthead }
import ./views/species_table { SpeciesTable }

view Page() {
  <Masthead/>
  <main>
    <section class="sheet"><SpeciesTable/></section>
  </main>
}
