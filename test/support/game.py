"""What the scripts know of the game: its names, a way to win, and where it's saved."""
import json

FINGERS = "thumb index middle ring little".split()
POSES = """high_five thumbs_up peace good_luck point promise okay horns fist love_you shaka vulcan
    teacup three four waiter pinch beckon""".split()
EVERY_PASSAGE = [{"from": pose, "finger": finger} for pose in POSES for finger in FINGERS]

# These win Maze 1's first hunt, on par.
KEYS_TO_PAR = "23534114132124"

# The page chooses the save's key, so it can only be found once a move has been made.
SAVE_KEY = "Object.keys(localStorage).find(key => key.endsWith('/game'))"


def read_save(browser):
    return json.loads(browser.evaluate(f"localStorage[{SAVE_KEY}]"))


def current_game(save):
    return dict(save["mazes"])[save["current"]]["game"]


def write_save(browser, save, is_heard=False):
    """Stores a save, or any text in its place. If the page hears of it, it takes it for another
    tab's, which is far quicker than a reload."""
    text = save if isinstance(save, str) else json.dumps(save, separators=(",", ":"))

    # A page hears a frame's writes, and never its own.
    new_frame = "document.head.appendChild(document.createElement('iframe')).contentWindow"
    writer = f"(frames[0] ?? {new_frame})" if is_heard else "window"
    browser.evaluate(f"{writer}.localStorage.setItem({SAVE_KEY}, {json.dumps(text)})")


def open_save(browser, save):
    write_save(browser, save)
    browser.reload()
