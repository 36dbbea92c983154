#!/usr/bin/env python3
# Runs the built program, $PROGRAM, against a small contest server on $PORT, in an empty folder.
import email.parser
import email.policy
import hashlib
import http.server
import json
import os
import pathlib
import queue
import shutil
import subprocess
import threading

received = []  # Each upload's key and its fields, including repeats.
bodies = {}  # The first body that came with each key.
on_upload = []  # Each of these is called before one upload is answered.


class Contest(http.server.BaseHTTPRequestHandler):
    def do_POST(self):
        body = self.rfile.read(int(self.headers["Content-Length"]))
        head = f"Content-Type: {self.headers['Content-Type']}\r\n\r\n".encode()
        form = email.parser.BytesParser(policy=email.policy.HTTP).parsebytes(head + body)
        fields = {
            part.get_param("name", header="content-disposition"): part.get_payload(decode=True)
            for part in form.iter_parts()
        }
        received.append((self.headers["Idempotency-Key"], fields))
        bodies.setdefault(self.headers["Idempotency-Key"], body)
        if on_upload and on_upload.pop(0)() == "no answer":
            return
        # Many servers only take a key for a repeat if the request is the same, byte for byte.
        is_conflict = bodies[self.headers["Idempotency-Key"]] != body
        self.send_response(422 if is_conflict else 201)
        self.send_header("Content-Length", "0")
        self.end_headers()

    def log_message(self, *_):
        pass


server = http.server.ThreadingHTTPServer(("127.0.0.1", int(os.environ["PORT"])), Contest)
threading.Thread(target=server.serve_forever, daemon=True).start()
environment = {**os.environ, "CONTEST_URL": f"http://127.0.0.1:{server.server_port}/entries"}


def write_entry(path, content, title):
    """Returns the upload that the server should get for it."""
    metadata = {"title": title, "category": "nature", "statement": "Two\nlines, été."}
    pathlib.Path(path).parent.mkdir(parents=True, exist_ok=True)
    pathlib.Path(path).write_bytes(content)
    pathlib.Path(f"{path}.json").write_text(json.dumps(metadata))
    fields = {name: value.encode() for name, value in metadata.items()}
    hashed = b"".join(b"%d:%s" % (len(value), value) for value in fields.values()) + content
    return hashlib.sha256(hashed).hexdigest(), {**fields, "file": content}


def submit(*arguments, exit_code=0, cwd="."):
    command = [os.environ["PROGRAM"], *arguments]
    run = subprocess.run(command, env=environment, cwd=cwd, capture_output=True, text=True, timeout=50)
    assert run.returncode == exit_code, run
    return run.stdout


def entries_arrive_whole():
    expected = [
        write_entry("whole/empty.txt", b"", "Silence"),
        write_entry("whole/large.tif", os.urandom(20 << 20), "Panorama"),
        write_entry('whole/é "quoted".jpg', b"\r\n--\r\n", "Été"),
    ]
    os.mkfifo("whole/pipe")
    assert "pipe: not sent: pipe isn't a file" in submit("whole", exit_code=1)
    assert received == expected


def every_way_to_name_the_folder_finds_its_manifest():
    expected = [write_entry("home/named/a.jpg", b"pixels", "Dawn")]
    os.symlink("home/named", "link")
    for name in ["link", "home/named", "home/named/", "home/named/."]:
        submit(name)
    submit(".", cwd="home/named")

    # The limits trust no link in the manifest's own folder, since the program may write there.
    os.symlink("named", "home/link")
    submit("home/link", exit_code=2)
    assert received == expected and os.path.exists("home/named.manifest.json")


def a_link_out_of_the_folder_is_never_sent():
    # The program may read all of outer/, so its limits alone wouldn't stop the first of these.
    expected = [write_entry("outer/linked/a.jpg", b"pixels", "Dawn")]
    for private in ["outer/private", "outer/linked-too/private", "private"]:
        write_entry(private, b"private", "Private")
    targets = ["../private", "../linked-too/private", "../../private", os.path.abspath("outer/private")]
    os.symlink("..", "outer/linked/.up")
    os.symlink("../private", "outer/linked/.hop")
    os.symlink("../private.json", "outer/linked/.hop.json")
    targets += [".up/private", ".hop"]

    # Each target is tried as an entry's file, and as its metadata.
    held_back = []
    for number, target in enumerate(targets):
        for name, suffix in [(f"file-{number}", ""), (f"metadata-{number}", ".json")]:
            write_entry(f"outer/linked/{name}", name.encode(), name)
            os.remove(f"outer/linked/{name}{suffix}")
            os.symlink(target + suffix, f"outer/linked/{name}{suffix}")
            held_back.append(name)

    # A link that stays inside the folder is followed.
    expected.append(write_entry("outer/linked/.store/b.jpg", b"more pixels", "Dusk"))
    os.symlink(".store/b.jpg", "outer/linked/b.jpg")
    os.symlink(".store/b.jpg.json", "outer/linked/b.jpg.json")

    report = submit("outer/linked", exit_code=1)
    assert all(f"\n{name}: not sent: can't read " in report for name in held_back), report
    assert received == expected


def a_killed_run_resumes_with_the_same_key():
    a, b, c = [write_entry(f"killed/{name}", name.encode(), name) for name in "abc"]
    started = queue.Queue()

    def kill():
        started.get(timeout=50).kill()
        return "no answer"

    on_upload.extend([lambda: None, kill])
    run = subprocess.Popen([os.environ["PROGRAM"], "killed"], env=environment, stdout=subprocess.DEVNULL)
    started.put(run)
    assert run.wait(timeout=50) == -9
    submit("killed")
    assert received == [a, b, b, c]


def recorded_files(folder):
    manifest = json.loads(pathlib.Path(f"{folder}.manifest.json").read_text())
    return [record["file"] for record in manifest["confirmed"]]


def a_run_keeps_its_manifest_when_the_folder_is_replaced():
    expected = [write_entry("replaced/a", b"a", "a")]

    def replace_and_run_again():
        os.rename("replaced", "replaced.old")
        shutil.copytree("replaced.old", "replaced")
        write_entry("replaced/b", b"b", "b")
        command = [os.environ["PROGRAM"], "replaced"]
        second_runs.append(subprocess.run(command, env=environment, capture_output=True, timeout=50))

    second_runs = []
    on_upload.append(replace_and_run_again)
    submit("replaced")
    assert received == expected and recorded_files("replaced") == ["a"]
    assert second_runs[0].returncode == 2


def a_run_keeps_its_folder_when_the_link_to_it_is_repointed():
    paths = ["2026/photos/b", "2027/photos/a", "2027/photos/b"]
    expected = [write_entry(path, path.encode(), "Dawn") for path in paths]
    submit("2026/photos")
    os.symlink("2027/photos", "current")

    def repoint():
        os.remove("current")
        os.symlink("2026/photos", "current")

    on_upload.append(repoint)
    submit("current")
    assert recorded_files("2026/photos") == ["b"] and recorded_files("2027/photos") == ["a", "b"]
    assert received == expected


def a_huge_file_that_is_no_entry_holds_up_nothing():
    expected = [write_entry("stray/dawn.jpg", b"pixels", "Dawn")]
    write_entry("stray/clip.mov", b"", title="")
    pathlib.Path("stray/backup.zip").touch()
    for name in ["backup.zip", "clip.mov"]:
        os.truncate(f"stray/{name}", 1 << 40)  # It's sparse, and so takes no room.

    assert submit("stray", exit_code=1).splitlines() == [
        "backup.zip: not sent: there's no metadata file backup.zip.json",
        "clip.mov: not sent: its metadata has no title",
        "dawn.jpg: confirmed",
        "Confirmed: 1 of 3.",
    ]
    assert received == expected


def a_large_folder_is_uploaded_once():
    expected = [write_entry(f"large/{number:04}.txt", b"%d" % number, "Haiku") for number in range(500)]
    submit("large", "--limit", "500")
    assert submit("large", "--limit", "500").count(": already confirmed\n") == 500
    assert received == expected


for test in [
    entries_arrive_whole,
    every_way_to_name_the_folder_finds_its_manifest,
    a_link_out_of_the_folder_is_never_sent,
    a_killed_run_resumes_with_the_same_key,
    a_run_keeps_its_manifest_when_the_folder_is_replaced,
    a_run_keeps_its_folder_when_the_link_to_it_is_repointed,
    a_huge_file_that_is_no_entry_holds_up_nothing,
    a_large_folder_is_uploaded_once,
]:
    received.clear()
    bodies.clear()
    test()
