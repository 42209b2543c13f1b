formula contrast(text: color, background: color) = abs(text.green - background.green)
threshold body = 125

color paper = #FFFFFF
color ink = #707070

theme light
theme dark { color paper = #101010  color ink = #E0E0E0 }

component screen { root  background = paper }

component card {
  inside screen
  text fee = ink needs body
  state overdue { background = #D92D20 at 20% }
}
