# When a Meeting Is Canceled

An HTTP service, on Postgres, that keeps a committee's agendas and refiles their business when
meetings are canceled or combined.
