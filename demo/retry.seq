# A request that may end early, with one exit that forgets to answer it.
Client -> Server: get
stop no token
  Server --> Client: 401
end
loop three tries
  Server -> Worker: fetch
  break ok
    Worker --> Server: page
  end
  Worker --> Server: busy
  stop shutting down
  end
end
Server --> Client: done
