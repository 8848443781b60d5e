# Territory option negotiation server
A TCP server where publishers negotiate book rights with a literary agency. It's being built: so far, clients can sign in, and agents can add titles.
