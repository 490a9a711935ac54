view Page() {
  <main><h1>"Boats Inside the Fog"</h1></main>
}
