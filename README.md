# Remote Service Windows

An HTTP service that lets a machine builder's technicians into a customer's machine. SPEC.md says what it's for.

    stet build      # writes tmp/main
    tmp/main        # serves http://127.0.0.1:8080, and saves its data in data/
