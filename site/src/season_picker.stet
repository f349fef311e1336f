// Links to the seasons before and after the one that's shown.
import icons { Icon }
import time { Date, Year }

// No night is recorded before it has come, so there's no link past this year.
pub view SeasonPicker(season: Year, today: Date) {
  <nav class="row" aria-label="Seasons">
    <a class="button ghost" href="?season={season - 1}">
      <Icon name={icons.chevron_left}/>"{season - 1}"
    </a>
    if season < today.year {
      <a class="button ghost" href="?season={season + 1}">
        "{season + 1}"<Icon name={icons.chevron_right}/>
      </a>
    }
  </nav>
}
