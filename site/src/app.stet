import ./views/wall { Wall }

view Page() {
  <main><Wall/></main>
}
