#!/usr/bin/env python3
"""Opens data with an invitation from before senders were recorded, which any admin may have sent."""
import shutil
import zipfile
from pathlib import Path

from harness import serving, signed_in


def people():
    return {person["name"]: person for person in admin.call("people/list")}


# Ivy is a second admin, Ann is a student, and Kim hasn't accepted.
for export, change in [("set_disabled", {"is_disabled": True}), ("set_role", {"role": "instructor"})]:
    shutil.rmtree("data", ignore_errors=True)
    zipfile.ZipFile(Path(__file__).parent / "samples/before_senders.zip").extractall()
    with serving():
        admin = signed_in("admin@example.com")
        for sender in [signed_in("ivy@example.com"), admin]:
            sender.call("people/invite", name="Jo", email="jo@example.com", role="admin")

        # None of these disables or demotes an admin.
        ann, ivy = people()["Ann"]["id"], people()["Ivy"]["id"]
        admin.call("people/set_disabled", id=ann, is_disabled=True)
        admin.call("people/set_role", id=ann, role="instructor")
        admin.call("people/set_role", id=ann, role="student")
        admin.call("people/set_role", id=ivy, role="admin")
        admin.call("people/set_disabled", id=ivy, is_disabled=False)
        assert sorted(people()) == ["Admin", "Ann", "Ivy", "Jo", "Kim"], people()

        admin.call(f"people/{export}", id=ivy, **change)
        assert sorted(people()) == ["Admin", "Ann", "Ivy", "Jo"], people()
