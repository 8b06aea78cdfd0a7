// Books drawn as stations, with a line for each series. To a screen reader each line is a plain
// list.
import ../catalog/books { Book }
import ../catalog/series { Series, earlier_volumes, series_of }
import ./cover { ink_of }
import ./links { BookLink, ThreadLink }

pub view SeriesMap(heading: Str, shown: [Book]) {
  <section id="map">
    <h2>{heading}</h2>
    for series in Series.all { <Line series={series} shown={shown}/> }
    <Line series={none} shown={shown}/>
  </section>
}

view Line(series: Series?, shown: [Book]) {
  stations = shown.filter(book => series_of(book) == series)

  if stations.is_empty() { return }

  <div class="line {ink_of(series)}" class.joined={series is not none}>
    <h3>
      if series is some(found) { <ThreadLink to={:series(found)}/> } else { "Collections" }
    </h3>
    <ul role="list">
      for book in stations {
        <li>
          if series is not none {
            <div class="volume">"Book {earlier_volumes(book).size + 1}"</div>
          }
          <BookLink book={book}/>
        </li>
      }
    </ul>
  </div>
}
