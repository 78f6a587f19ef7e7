import ./views/hillside { Hillside }

view Page() {
  <main><Hillside/></main>
}
